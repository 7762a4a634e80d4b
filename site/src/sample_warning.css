.alert { grid-column: 1 / -1 }
