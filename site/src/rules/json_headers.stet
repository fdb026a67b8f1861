// Finds the policies in headers that are written as JSON.
