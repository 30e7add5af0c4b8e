h3 { font-size: 0.9rem; }
h4 { margin: 0; color: var(--muted-foreground); font-size: 0.8rem; }
.ruled-out { margin: 0; padding: 0; list-style: none; font-size: 0.8rem; }
.ruled-out li { margin: 0; }
