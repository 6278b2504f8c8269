; The old data center.
$TTL 1h
@       IN SOA  ns1.isp.example. hostmaster.isp.example. 7 1d 2h 4w 1h
        IN NS   ns1.isp.example.

10      IN PTR  mail.acme.example.      ; Acme's mail
        IN TXT  "switch port 12"
20      IN PTR  www.shop.acme.example.
