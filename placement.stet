// A map of data partitions across weighted disks and racks.
