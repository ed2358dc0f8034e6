# Two-Pass Letter Sorter

A simulated mail sorter for training holiday staff. A console drives it over TCP, a line at a time.
