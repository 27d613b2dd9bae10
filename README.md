# sweep

Runs a test suite, then finds and stops the background processes that it left behind.
