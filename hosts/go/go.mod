module travel

go 1.25

require stet/fanout v0.0.0

replace stet/fanout => ../../dist/go
