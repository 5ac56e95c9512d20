module placement

go 1.23
