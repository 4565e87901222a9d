Jams
  21:21-03:48  Night roadworks, up to 5 min on each road

Sato gets home at 05:20, on time
  20:00-21:00  drives from Tokyo to Ebina
  21:00-21:41  drives from Ebina to Ashigara
  21:41-22:30  drives from Ashigara to Shimizu
  22:30-22:51  drives from Shimizu to Shizuoka
  22:51-23:34  drives from Shizuoka to Kakegawa, 5 min in a jam
  23:34-00:04  takes a break at Kakegawa
  00:04-00:32  drives from Kakegawa to Hamamatsu, 5 min in a jam
  00:32-00:47  hitches the other trailer
  00:47-01:15  drives from Hamamatsu to Kakegawa, 5 min in a jam
  01:15-01:57  drives from Kakegawa to Shizuoka, 5 min in a jam
  01:57-02:17  drives from Shizuoka to Shimizu
  02:17-03:07  drives from Shimizu to Ashigara
  03:07-03:55  drives from Ashigara to Ebina
  03:55-04:25  takes a break at Ebina
  04:25-05:20  drives from Ebina to Tokyo

Watanabe gets home at 04:35, on time
  20:00-20:36  drives from Osaka to Kyoto
  20:36-20:56  drives from Kyoto to Kusatsu
  20:56-21:22  drives from Kusatsu to Tsuchiyama
  21:22-21:42  drives from Tsuchiyama to Suzuka
  21:42-22:26  drives from Suzuka to Kariya
  22:26-22:49  drives from Kariya to Okazaki
  22:49-23:36  drives from Okazaki to Hamamatsu
  23:36-00:32  waits at Hamamatsu
  00:32-00:47  hitches the other trailer
  00:47-01:34  drives from Hamamatsu to Okazaki
  01:34-01:57  drives from Okazaki to Kariya
  01:57-02:40  drives from Kariya to Suzuka
  02:40-03:00  drives from Suzuka to Tsuchiyama
  03:00-03:29  drives from Tsuchiyama to Kusatsu
  03:29-03:50  drives from Kusatsu to Kyoto
  03:50-04:35  drives from Kyoto to Osaka

The trailer of parcels arrives at 04:35, on time
  20:00-00:32  with Sato
  00:32-00:47  in the yard at Hamamatsu
  00:47-04:35  with Watanabe
  04:35        in the yard at Osaka

The trailer of medicine arrives at 05:20, 20 min late
  20:00-23:36  with Watanabe
  23:36-00:47  in the yard at Hamamatsu
  00:47-05:20  with Sato
  05:20        in the yard at Tokyo
