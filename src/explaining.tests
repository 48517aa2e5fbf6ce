import ./reading { read_name }

fn described(part: Str) -> Text { describe(read_name(part)[0][0]) }

expect described(`CN=\"a\\0A\+\C3\A9\"`) == `CN: "a\0A+é"`
expect described(`CN=a\0A\,b`) == `CN (escaped): a\0A,b`
expect described(`CN="a "`) == `CN (escaped): a\20`
expect described("CN=") == "CN (empty)"
expect described("E=#1603614062") == "E: a@b"
expect described("E=#16011b") == `E (escaped): \1B`
expect described("1.2=#04024869") == "1.2 (binary): 04024869"
