subordinate
