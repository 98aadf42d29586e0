
3220567582 8209 20 2 4184
