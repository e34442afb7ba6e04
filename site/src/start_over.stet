// "Start over", and the question that it asks first.
