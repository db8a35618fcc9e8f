# Bad Network Imitator

`badnet` fits a small model of a bad connection to a packet trace, and inflicts it on other traffic.
