.sections { --column-width: 13rem; --gap: 1rem }
