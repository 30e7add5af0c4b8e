.sheets { max-width: 60rem; margin: 0 auto; }
select { width: auto; max-width: 13rem; }
