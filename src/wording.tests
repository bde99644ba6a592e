expect rejoined("son of", "John") == "son of John"
expect rejoined("Wil=", "liam") == "William"
expect rejoined("Stoke-", "on-Trent") == "Stoke-on-Trent"
expect rejoined("", "John") == "John" and rejoined("John", "") == "John"
