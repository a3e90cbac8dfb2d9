header { display: flex; align-items: center }
h2 { flex: 1; min-width: 0; margin: 0; font-size: 1.6rem; outline: none; overflow-wrap: anywhere }
