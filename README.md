# placetag

Adds municipality codes to messy Mexican records as they stream.
