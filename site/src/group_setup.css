.groups > li { flex-wrap: wrap; align-items: center }
.groups > li > div { flex: 1 1 7rem; min-width: 0; overflow-wrap: anywhere }
.groups small { white-space: normal }
.groups select { flex: none; width: auto }
