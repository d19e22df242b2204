.pair { --code-max-height: 24rem }
