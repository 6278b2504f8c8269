; The new data center.
$TTL 1h
@       IN SOA  ns1.isp.example. hostmaster.isp.example. 3 1d 2h 4w 1h
        IN NS   ns1.isp.example.

1       IN PTR  gateway.isp.example.
80      IN PTR  db.globex.example.
