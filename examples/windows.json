{
  "limits": {
    "driving_before_break": 240,
    "break": 30,
    "driving_per_shift": 540,
    "shift": 780,
    "rest": 540
  },
  "roads": [
    { "from": "Tsukuba", "to": "Tokyo", "minutes": 55, "spread": 10 },
    { "from": "Tokyo", "to": "Ebina", "minutes": 45, "spread": 15 },
    { "from": "Yokohama", "to": "Ebina", "minutes": 30, "spread": 10 },
    { "from": "Kawagoe", "to": "Ebina", "minutes": 60, "spread": 12 },
    { "from": "Ebina", "to": "Ashigara", "minutes": 40, "spread": 8 },
    { "from": "Ashigara", "to": "Shimizu", "minutes": 45, "spread": 6 },
    { "from": "Shimizu", "to": "Shizuoka", "minutes": 20, "spread": 3 },
    { "from": "Shizuoka", "to": "Kakegawa", "minutes": 35, "spread": 4 },
    { "from": "Kakegawa", "to": "Hamamatsu", "minutes": 20, "spread": 3 },
    { "from": "Hamamatsu", "to": "Okazaki", "minutes": 45, "spread": 6 },
    { "from": "Okazaki", "to": "Kariya", "minutes": 20, "spread": 6 },
    { "from": "Kariya", "to": "Nagoya", "minutes": 25, "spread": 8 },
    { "from": "Kariya", "to": "Suzuka", "minutes": 40, "spread": 8 },
    { "from": "Suzuka", "to": "Tsuchiyama", "minutes": 20, "spread": 3 },
    { "from": "Tsuchiyama", "to": "Kusatsu", "minutes": 25, "spread": 4 },
    { "from": "Kusatsu", "to": "Kyoto", "minutes": 20, "spread": 6 },
    { "from": "Kyoto", "to": "Osaka", "minutes": 35, "spread": 10 },
    { "from": "Kyoto", "to": "Kobe", "minutes": 60, "spread": 12 }
  ],
  "yards": [
    { "place": "Shimizu", "swap": 15 },
    { "place": "Kakegawa", "swap": 25 },
    { "place": "Hamamatsu", "swap": 15 },
    { "place": "Okazaki", "swap": 20 }
  ],
  "jams": [
    {
      "name": "Evening queue at Yamato", "along": ["Tokyo", "Ebina"],
      "percent": 45, "starts": ["18:30", "20:30"], "lasts": [60, 150], "delay": [10, 40]
    },
    {
      "name": "Crash near Gotemba", "along": ["Ebina", "Ashigara"], "both_ways": true,
      "percent": 8, "starts": ["19:00", "04:00"], "lasts": [60, 200], "delay": [40, 120]
    },
    {
      "name": "Night roadworks", "along": ["Shizuoka", "Kakegawa", "Hamamatsu"], "both_ways": true,
      "percent": 30, "starts": ["21:00", "22:00"], "lasts": [360, 420], "delay": [5, 15]
    },
    {
      "name": "Queue at Yokkaichi", "along": ["Suzuka", "Kariya"],
      "percent": 25, "starts": ["20:00", "23:00"], "lasts": [60, 180], "delay": [15, 50]
    },
    {
      "name": "Snow on the pass", "along": ["Suzuka", "Tsuchiyama", "Kusatsu"], "both_ways": true,
      "percent": 2.5, "starts": ["20:00", "03:00"], "lasts": [180, 420], "delay": [60, 420]
    }
  ],
  "window_step": 30,
  "outbound": [
    { "load": "parcels", "driver": "Sato", "from": "Tokyo", "to": "Osaka",
      "leaves": "20:00", "due": "06:00", "home_by": "06:00", "window": ["19:00", "21:00"] },
    { "load": "tires", "driver": "Suzuki", "from": "Yokohama", "to": "Kobe",
      "leaves": "21:30", "due": "07:00", "home_by": "07:30", "window": ["20:30", "22:30"] },
    { "load": "paper", "driver": "Takahashi", "from": "Kawagoe", "to": "Nagoya",
      "leaves": "22:00", "due": "06:00", "home_by": "07:00", "window": ["21:00", "23:00"] },
    { "load": "melons", "driver": "Tanaka", "from": "Tsukuba", "to": "Kyoto",
      "leaves": "18:30", "due": "04:30", "home_by": "06:00", "window": ["17:30", "19:30"] }
  ],
  "inbound": [
    { "load": "sake", "driver": "Ito", "from": "Kobe", "to": "Yokohama",
      "leaves": "21:00", "due": "06:30", "home_by": "07:00", "window": ["20:00", "22:00"] },
    { "load": "medicine", "driver": "Watanabe", "from": "Osaka", "to": "Tokyo",
      "leaves": "20:00", "due": "05:00", "home_by": "06:00", "window": ["19:00", "21:00"] },
    { "load": "engines", "driver": "Yamamoto", "from": "Nagoya", "to": "Kawagoe",
      "leaves": "22:00", "due": "06:00", "home_by": "06:30", "window": ["21:00", "23:00"] },
    { "load": "tea", "driver": "Nakamura", "from": "Kyoto", "to": "Tokyo",
      "leaves": "19:30", "due": "04:00", "home_by": "05:00", "window": ["18:30", "20:30"] }
  ]
}
