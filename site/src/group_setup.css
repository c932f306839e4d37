.groups > li { flex-wrap: wrap; align-items: center }
.groups > li > div { flex: 1 1 7rem; min-width: 0 }
.groups select { flex: none; width: auto }
