.buttons { flex-wrap: nowrap; justify-content: end }
.buttons button { margin-inline: 0 }
