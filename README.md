# Eight Lanes in a Register
A Stet package, `eightlanes`, that emulates a processor whose 64-bit registers hold eight, four or two small numbers.
