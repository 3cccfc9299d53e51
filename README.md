# Prize Files Given Once

An HTTP store of single-use voucher files. It picks suitable ones for each winner, and never reissues one that may have been seen.
