No jams

Sato gets home at 04:35, on time
  20:55-00:15  drives from Tokyo to Hamamatsu
  00:15-00:30  waits at Hamamatsu
  00:30-00:45  hitches the other trailer
  00:45-01:15  takes a break at Hamamatsu
  01:15-04:35  drives from Hamamatsu to Tokyo

Ito gets home at 04:35, on time
  21:10-00:30  drives from Osaka to Hamamatsu
  00:30-00:45  hitches the other trailer
  00:45-01:15  takes a break at Hamamatsu
  01:15-04:35  drives from Hamamatsu to Osaka

The trailer of rice arrives at 04:35, on time
  20:55-00:15  with Sato
  00:15-00:45  in the yard at Hamamatsu
  00:45-04:35  with Ito
  04:35        in the yard at Osaka

The trailer of fish arrives at 04:35, on time
  21:10-00:30  with Ito
  00:30-00:45  in the yard at Hamamatsu
  00:45-04:35  with Sato
  04:35        in the yard at Tokyo
