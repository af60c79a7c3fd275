{
  "driver_factors": {"standard": 1.0, "young": 1.6},
  "coverages": {
    "liability": {
      "base_rates": {"sedan": 480.00, "cargo": 720.00},
      "limit_factors": {"100/300": 1.0, "250/500": 1.25, "500/1000": 1.45}
    },
    "collision": {
      "base_rates": {"sedan": 310.00, "cargo": 455.50},
      "limit_factors": {"25000": 1.0, "50000": 1.15}
    }
  }
}
