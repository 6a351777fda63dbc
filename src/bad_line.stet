// A mistake in one of the official's files.
pub data BadLine { line: Int, reason: Text }
