body { margin: 0; font-family: sans-serif }
h1 { color: navy }

.card { color: gray }
main .card { padding: 16px }
.card:hover { color: black }

nav a { display: block }
@media (min-width: 600px) { nav a { display: inline } }
@media print { nav { display: none } }
