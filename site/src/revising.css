.own q { flex-basis: 100% }
