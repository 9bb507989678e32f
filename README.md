# Eight Lanes in a Register
A Stet package, `lanes`, that emulates a processor whose 64-bit registers hold eight, four or two small numbers.
