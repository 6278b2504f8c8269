// The server sees this folder as /etc/bind.
options { directory "/etc/bind"; };
include "/etc/rndc.key";

zone "acme.example" { type primary; file "acme.example.zone"; };
zone "2.0.192.in-addr.arpa" { type primary; file "2.0.192.in-addr.arpa.zone"; };
zone "100.51.198.in-addr.arpa" { type primary; file "100.51.198.in-addr.arpa.zone"; };
zone "globex.example" { type secondary; primaries { 203.0.113.53; }; };
