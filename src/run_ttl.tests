// Runs the command with --ttl.
import server/scenarios { CommandResult, read_file, run_command, write_file }
import ./fixtures { head, raised }
import ./machine { with_files, with_zones }

// Runs a test's commands on a machine where www.a.org has an address and a reverse record.
fn with_web_host(scene: fn()) {
  zone = "{head}www IN A 10.0.0.1 ; web\n"
  reverse = "{head}1.0 PTR www.a.org.\n"
  with_files([("z/a.org.zone", zone), ("z/0.10.in-addr.arpa.zone", reverse)], scene)
}

test "a host gets its TTL along with its new address" with scenarios {
  with_web_host(() => {
    expect run_command("z --ttl 300 10.0.0.1=10.0.1.1") == CommandResult {
      stdout: """
        0.10.in-addr.arpa.zone: 0.10.in-addr.arpa. serial 1 -> 2
        0.10.in-addr.arpa.zone:3: removed 1.0.0.10.in-addr.arpa. PTR www.a.org.
        0.10.in-addr.arpa.zone: added 1.1.0.10.in-addr.arpa. PTR www.a.org.
        a.org.zone: a.org. serial 1 -> 2
        a.org.zone:3: www.a.org. 10.0.0.1 -> 10.0.1.1, TTL 3600 -> 300
        2 files changed

        """,
    }

    expect read_file("z/a.org.zone") == "{raised}www 300 IN A 10.0.1.1 ; web\n"
  })
}

test "a TTL can be lowered first, and raised again with the move" with scenarios {
  with_web_host(() => {
    expect run_command("z --ttl 5m 10.0.0.1=10.0.0.1") == CommandResult {
      stdout: """
        a.org.zone: a.org. serial 1 -> 2
        a.org.zone:3: www.a.org. 10.0.0.1, TTL 3600 -> 300
        1 file changed

        """,
    }

    expect run_command("z --ttl 300 10.0.0.1=10.0.0.1")
      == CommandResult { stdout: "0 files changed\n" }
    expect run_command("z -n --ttl 1h30m 10.0.0.1=10.0.1.1").stdout == """
      0.10.in-addr.arpa.zone: 0.10.in-addr.arpa. serial 1 -> 2
      0.10.in-addr.arpa.zone:3: removed 1.0.0.10.in-addr.arpa. PTR www.a.org.
      0.10.in-addr.arpa.zone: added 1.1.0.10.in-addr.arpa. PTR www.a.org.
      a.org.zone: a.org. serial 2 -> 3
      a.org.zone:3: www.a.org. 10.0.0.1 -> 10.0.1.1, TTL 300 -> 5400
      2 files would change
      --- 0.10.in-addr.arpa.zone
      +++ 0.10.in-addr.arpa.zone
      @@ -1,3 +1,3 @@
       $TTL 1h
      -@ IN SOA ns.isp.net. root.isp.net. 1 2 3 4 5
      -1.0 PTR www.a.org.
      +@ IN SOA ns.isp.net. root.isp.net. 2 2 3 4 5
      +1.1 PTR www.a.org.
      --- a.org.zone
      +++ a.org.zone
      @@ -1,3 +1,3 @@
       $TTL 1h
      -@ IN SOA ns.isp.net. root.isp.net. 2 2 3 4 5
      -www 5m IN A 10.0.0.1 ; web
      +@ IN SOA ns.isp.net. root.isp.net. 3 2 3 4 5
      +www 1h30m IN A 10.0.1.1 ; web

      """
  })
}

test "a TTL is only written and reported where it changes" with scenarios {
  with_web_host(() => {
    hosts = "www A 10.0.0.1\nwww 60 IN AAAA 2001:db8::1\nftp IN 1d A 10.0.0.1\nmail 60 A 10.0.0.9\n"
    write_file("z/a.org.zone", "{head}{hosts}")
    scenarios.remove_file("z/0.10.in-addr.arpa.zone")
    expect run_command("z -n --ttl 3600 10.0.0.1=10.0.1.1 2001:db8::1=2001:db8::2")
      == CommandResult {
        stdout: """
          a.org.zone: a.org. serial 1 -> 2
          a.org.zone:3: www.a.org. 10.0.0.1 -> 10.0.1.1
          a.org.zone:4: www.a.org. 2001:db8::1 -> 2001:db8::2, TTL 60 -> 3600
          a.org.zone:5: ftp.a.org. 10.0.0.1 -> 10.0.1.1, TTL 86400 -> 3600
          1 file would change
          --- a.org.zone
          +++ a.org.zone
          @@ -1,6 +1,6 @@
           $TTL 1h
          -@ IN SOA ns.isp.net. root.isp.net. 1 2 3 4 5
          -www A 10.0.0.1
          -www 60 IN AAAA 2001:db8::1
          -ftp IN 1d A 10.0.0.1
          +@ IN SOA ns.isp.net. root.isp.net. 2 2 3 4 5
          +www A 10.0.1.1
          +www 3600 IN AAAA 2001:db8::2
          +ftp IN 3600 A 10.0.1.1
           mail 60 A 10.0.0.9

          """,
      }
  })
}

test "a host that's left with two TTLs is named in a note" with scenarios {
  with_zones(() => {
    write_file("z/a.org", "{head}www A 10.0.0.9\nwww A 10.0.0.1\n")
    expect run_command("z --ttl 0 10.0.0.1=10.0.1.1 --skip more") == CommandResult {
      stdout: """
        a.org: a.org. serial 1 -> 2
        a.org:4: www.a.org. 10.0.0.1 -> 10.0.1.1, TTL 3600 -> 0
        1 file changed

        """,
      stderr: """
        readdress: note: a.org:3: www.a.org. has TTL 3600 here, and 0 in another A record. Servers use only one

        """,
    }
  })
}

test "a wrong TTL, or a second one, exits with 2" with scenarios {
  with_web_host(() => {
    option = each("--ttl 2147483648", "--ttl -1", "--ttl=", "--ttl 5x", "--ttl 5 --ttl 5", "--ttl")
    run = run_command("z 10.0.0.1=10.0.1.1 {option}")
    expect run.exit_code == 2 and run.stdout == "" and run.stderr.contains("--ttl")
  })
}
