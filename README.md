# bert

A link bit error tester. So far it writes the test patterns:

    bert generate --pattern prbs7 --bytes 1000 > pattern.bin
