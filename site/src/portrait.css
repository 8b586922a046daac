.portrait { width: 100% }
