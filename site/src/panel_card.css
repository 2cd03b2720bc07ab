.panel:empty { display: none }
.panel li { flex-wrap: nowrap }
b { font-weight: 500 }
progress { width: 100%; margin-block: .25rem }
