.panel:empty { display: none }
.panel li { flex-wrap: nowrap }
b { font-weight: 500 }
