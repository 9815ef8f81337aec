expect of_reports(["a/lcov.info", "b/lcov.info", "c/api.v2.info", ".lcov", "plain"])
  == ["a/lcov.info", "b/lcov.info", "api.v2", ".lcov", "plain"]
