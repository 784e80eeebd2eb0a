
2207101834 18467 27 2 5316
