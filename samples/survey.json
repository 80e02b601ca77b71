{
  "deadline_seconds": 15,
  "save_seconds": 2,
  "stages": [
    {"name": "sonar", "command": ["drain", "sample", "sonar", "--rate", "5000"]},
    {"name": "despike", "command": ["drain", "sample", "despike", "--rate", "3000"]},
    {"name": "record", "command": ["drain", "sample", "record", "--out", "survey.csv"]}
  ],
  "files": ["survey.csv"]
}
