section { max-width: 36rem; margin: 3rem auto; }
li + li { margin-top: 0.6rem; }
