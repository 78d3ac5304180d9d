{"records":20,"checksum":796367044}