import server/scenarios { anonymous }
import ./scenes { configure, logged_in, with_server }

with scenarios

test "an engineer can configure a job, and a stranger can't" {
  with_server(() => {
    expect configure(anonymous(), "backup").status() == 401
    saved = configure(logged_in("root"), "etl/daily orders", threshold: "3.5", window: 7)
    expect saved.text_at("name") == "etl/daily orders"
    expect saved.json_at("settings") == `{"threshold":3.50,"window":7,"min_history":3}`
  })
}

test "settings that are out of range are refused" {
  with_server(() => {
    root = logged_in("root")
    for threshold in ["0", "-1", "1.005", "1000000.01"] {
      expect configure(root, "backup", threshold).status() == 400
    }

    for count in [0, 1_001] {
      expect configure(root, "backup", window: count).status() == 400
      expect configure(root, "backup", min_history: count).status() == 400
    }

    expect configure(root, "x".repeat(201)).status() == 400
    expect configure(root, "x".repeat(200), "1000000", 1_000, 1_000).status() == 200
  })
}
