.alert { margin: 0; }
