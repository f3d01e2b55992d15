.note { margin: 0; overflow-wrap: anywhere }
.old-attempt { --gap: 0.5rem }
