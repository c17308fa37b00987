expect [1, 2, 3].map(count => combination_count(16, count)) == [16, 120, 560]
expect [0, 1, 2, 3].map(total => combination_count(total, 3)) == [0, 0, 0, 1]
