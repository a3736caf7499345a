# trout

Reads a hatchery's capture file of tag scans, weights and lengths, and builds each trout's growth
record.
