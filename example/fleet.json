{
  "hosts": [
    {"name": "alder", "cpu_millicores": 8000, "memory_mb": 32768, "labels": ["ssd"]},
    {"name": "birch", "cpu_millicores": 8000, "memory_mb": 24576, "labels": ["ssd"]},
    {"name": "cedar", "cpu_millicores": 8000, "memory_mb": 16384}
  ],
  "rules": {
    "db": {"needs": ["ssd"]}
  },
  "models": [
    {"name": "small", "cpu_millicores": 4000, "memory_mb": 8192, "price": 1200},
    {"name": "fast", "cpu_millicores": 4000, "memory_mb": 16384, "labels": ["ssd"], "price": 2000}
  ]
}
