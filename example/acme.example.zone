; Acme Ltd. Ask Dana before changing the mail records.
$TTL 1h
@       IN SOA  ns1.isp.example. hostmaster.isp.example. (
                41          ; serial
                1d 2h 4w 1h )
        IN NS   ns1.isp.example.
        IN MX   10 mail
        IN TXT  "v=spf1 ip4:192.0.2.10 -all"

mail    IN AAAA 2001:db8::10
        IN A    192.0.2.10      ; rack 3

$ORIGIN shop
www     IN A    192.0.2.20
