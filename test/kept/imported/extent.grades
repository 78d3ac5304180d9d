{"records":15,"checksum":2870689968}