.pair { --code-max-height: 24rem }
.alert { margin: 0 }
