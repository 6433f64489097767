h2 { outline: none }
