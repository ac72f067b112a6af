.notes li { flex-wrap: nowrap }
.notes li > div { min-width: 0 }
.notes p { margin: 0; white-space: pre-line; overflow-wrap: anywhere }
