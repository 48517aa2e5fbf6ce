// With --ldif, an export gives the same entries as a list of its names.
import server/scenarios { run_command, write_file }
import /src/main { lines, prints, with_tool }
import ./export_model { Export }

test "an export's tree has its folded and encoded names, and nothing else" with scenarios {
  export = lines([
    "# extended LDIF",
    "# base <dc=com> with scope sub",
    " tree",
    "",
    "version: 1",
    "dn: ou=Sales,dc=com",
    "ou: Sales",
    "",
    `dn: cn=Doe\2`,
    " C Pat,ou=Sa",
    " les,dc=com",
    "jpegPhoto:< file:///photos/pat.jpg",
    "manager: cn=Gone,ou=Old,dc=com",
    "",
    "dn:: Y249Sm9zw6ksb3U9U2FsZXMsZGM9Y29t",
    "member: not a name",
    "",
    "# search reference",
    "ref: ldap://zones.example/dc=zones,dc=com",
    "",
    "search: 2",
    "result: 0 Success",
  ])

  with_tool(() => {
    expect run_command("tree --ldif", export)
      == prints(["dc=com", "└── ou=Sales", "    ├── cn=Doe, Pat", "    └── cn=José"])
    expect run_command("tree --ldif", "") == prints([])
    expect run_command("tree --ldif", "\u{feff}dn: O=\r\n \r\n a") == prints(["O=a"])
  })
}

test "an export's duplicates are shown decoded, at their first lines" with scenarios {
  export = lines([
    "version: 1",
    "",
    "dn: CN=Pat",
    "  Doe,DC=com",
    "",
    "",
    "dn: CN=VPN,DC=com",
    "# a comment that goes on",
    "  dn: CN=VPN,DC=com",
    "member: CN=Pat Doe,DC=com",
    "",
    "dn::Y249UEFUIERPRSwgZGM9Y29t",
  ])

  with_tool(() => {
    write_file("export.ldif", export)
    expect run_command("duplicates --ldif export.ldif") == prints([
      "/DC=com/CN=Pat Doe",
      "  line 3: CN=Pat Doe,DC=com",
      "  line 12: cn=PAT DOE, dc=com",
      "3 names for 2 entries.",
    ])
  })
}

test "a name that's encoded and folded still collides" with scenarios {
  export: [Str] = [
    `dn: CN=Jos\C3\A9,OU=Sales,DC=com`,
    "",
    "DN:: Q049Sk9Tw4",
    " ksT1U9RmllbGQsREM9Y29t",
    "description: moved from OU=Sales,DC=com",
  ]

  with_tool(() => {
    expect run_command("move OU=Sales,DC=com --to OU=Field,DC=com --ldif", export.join("\n"))
      == prints(
        [
          "1 name is affected:",
          `  line 1: CN=Jos\C3\A9,OU=Sales,DC=com`,
          "       -> CN=José,OU=Field,DC=com",
          "No references are affected.",
          "2 collisions:",
          "  OU=Sales,DC=com",
          "    would land on a container of other names: OU=Field,DC=com",
          "  CN=José,OU=Sales,DC=com",
          "    would land on line 3: CN=JOSÉ,OU=Field,DC=com",
        ],
        1,
      )
  })
}

test "an export has the same tree and duplicates as its list" (export: Export) with scenarios {
  written = export.write()
  with_tool(() => {
    for command in ["tree", "duplicates"] {
      from_list = run_command(command, written.list)
      expect from_list.exit_code == 0
      expect run_command("{command} --ldif", written.export) == from_list
    }
  })
}
