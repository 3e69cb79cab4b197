# The fitter uses only Python's standard library.
