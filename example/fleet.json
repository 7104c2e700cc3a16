{
  "hosts": [
    {"name": "alder", "cpu_millicores": 8000, "memory_mb": 32768, "labels": ["ssd"]},
    {"name": "birch", "cpu_millicores": 8000, "memory_mb": 24576, "labels": ["ssd"]},
    {"name": "cedar", "cpu_millicores": 8000, "memory_mb": 16384}
  ],
  "rules": {
    "db": {"needs": ["ssd"]}
  }
}
