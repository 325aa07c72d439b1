{
  "call_handle_seconds": 360,
  "ticket_handle_seconds": 720,
  "answer_percent": 80,
  "answer_within_seconds": 20,
  "shifts": [
    {
      "length": "8:00",
      "breaks": [
        { "minutes": 15, "earliest_start": "1:30", "latest_start": "2:30" },
        { "minutes": 30, "earliest_start": "3:30", "latest_start": "4:30" },
        { "minutes": 15, "earliest_start": "6:00", "latest_start": "6:45" }
      ]
    },
    {
      "length": "4:00",
      "max_people": 4,
      "breaks": [{ "minutes": 15, "earliest_start": "1:30", "latest_start": "2:30" }]
    }
  ]
}
