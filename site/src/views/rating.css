.alert { margin: 0 }
