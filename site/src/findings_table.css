button { height: auto; color: inherit; font-weight: 400; text-align: start }
