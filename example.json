{
  "rows": [
    {"name": "OLT", "part": "OLT", "cable": {"meters": 0, "splices": 0, "connectors": 2}},
    {"name": "Market", "fed_by": "OLT", "part": "20/80", "cable": {"meters": 3200, "splices": 3, "connectors": 0}},
    {"name": "Market box", "fed_by": "Market", "leg": "tap", "part": "1:8", "cable": {"meters": 20, "splices": 1, "connectors": 1}},
    {"name": "Wanjiru", "fed_by": "Market box", "part": "home", "cable": {"meters": 80, "splices": 1, "connectors": 2}},
    {"name": "Otieno", "fed_by": "Market box", "part": "home", "cable": {"meters": 140, "splices": 1, "connectors": 2}},
    {"name": "Duka", "fed_by": "Market box", "part": "home", "cable": {"meters": 60, "splices": 1, "connectors": 2}},
    {"name": "School", "fed_by": "Market", "part": "20/80", "cable": {"meters": 1400, "splices": 2, "connectors": 0}},
    {"name": "School box", "fed_by": "School", "leg": "tap", "part": "1:8", "cable": {"meters": 20, "splices": 1, "connectors": 1}},
    {"name": "Kamau", "fed_by": "School box", "part": "home", "cable": {"meters": 120, "splices": 1, "connectors": 2}},
    {"name": "Achieng", "fed_by": "School box", "part": "home", "cable": {"meters": 210, "splices": 1, "connectors": 2}},
    {"name": "Church", "fed_by": "School", "part": "20/80", "cable": {"meters": 1900, "splices": 2, "connectors": 0}},
    {"name": "Church box", "fed_by": "Church", "leg": "tap", "part": "1:8", "cable": {"meters": 20, "splices": 1, "connectors": 1}},
    {"name": "Mutua", "fed_by": "Church box", "part": "home", "cable": {"meters": 90, "splices": 1, "connectors": 2}},
    {"name": "Njeri", "fed_by": "Church box", "part": "home", "cable": {"meters": 160, "splices": 1, "connectors": 2}},
    {"name": "Bridge", "fed_by": "Church", "part": "20/80", "cable": {"meters": 2600, "splices": 3, "connectors": 0}},
    {"name": "Bridge box", "fed_by": "Bridge", "leg": "tap", "part": "1:8", "cable": {"meters": 20, "splices": 1, "connectors": 1}},
    {"name": "Chebet", "fed_by": "Bridge box", "part": "home", "cable": {"meters": 110, "splices": 1, "connectors": 2}},
    {"name": "Hassan", "fed_by": "Bridge box", "part": "home", "cable": {"meters": 250, "splices": 1, "connectors": 2}},
    {"name": "Dairy", "fed_by": "Bridge", "part": "20/80", "cable": {"meters": 2100, "splices": 2, "connectors": 0}},
    {"name": "Dairy box", "fed_by": "Dairy", "leg": "tap", "part": "1:8", "cable": {"meters": 20, "splices": 1, "connectors": 1}},
    {"name": "Kiprop", "fed_by": "Dairy box", "part": "home", "cable": {"meters": 130, "splices": 1, "connectors": 2}},
    {"name": "Akinyi", "fed_by": "Dairy box", "part": "home", "cable": {"meters": 420, "splices": 1, "connectors": 2}},
    {"name": "Ridge box", "fed_by": "Dairy", "part": "1:4", "cable": {"meters": 2400, "splices": 2, "connectors": 1}},
    {"name": "Mwangi", "fed_by": "Ridge box", "part": "home", "cable": {"meters": 350, "splices": 1, "connectors": 2}}
  ]
}
