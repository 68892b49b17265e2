test "what the bedGraph round trip takes as given is true" { expect every_value_reads_back() }
