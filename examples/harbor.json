{
  "name": "Harbor One",
  "draft": {
    "classes": {
      "jet": {"max_descent_ft_per_nm": 300},
      "turboprop": {"max_descent_ft_per_nm": 400}
    },
    "points": {
      "NORTH": {"lowest_ft": 15000, "legs_to": {"MERGE": {"distance_nm": 20}}},
      "WEST": {"lowest_ft": 9000, "highest_ft": 12000, "legs_to": {"MERGE": {"distance_nm": 12.5}}},
      "MERGE": {
        "legs_to": {
          "RW09": {"distance_nm": 15},
          "RW27": {"distance_nm": 25, "max_descent_ft_per_nm": {"turboprop": 350}}
        }
      },
      "RW09": {"lowest_ft": 3000, "highest_ft": 4000},
      "RW27": {"lowest_ft": 3000, "highest_ft": 4000}
    }
  }
}
