; A zone to practice on. It has three mistakes, which Ctrl-N finds.
$TTL 1h
@       IN SOA  ns1 hostmaster (
                2027010801 ; serial
                1d 2h 4w   ; refresh, retry, expire
                15m )      ; negative answers
        IN NS   ns1
        IN NS   ns2.example.net.
        IN MX   10 mail
        IN MX   20 backup.example.net
        IN TXT  "v=spf1 mx -all"

ns1     IN A    192.0.2.1
mail 5m IN A    192.0.2.2
web     IN A    192.0.2.3
        IN AAAA 2001:db8::3

www     IN CNAME web
shop    IN CNAME shops.example.org.
        IN MX   10 mail

old     IN CNAME new
new     IN CNAME old
