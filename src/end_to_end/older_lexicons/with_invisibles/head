]¦v”„6F2eήχώ*λ{+Mµv{©Ò