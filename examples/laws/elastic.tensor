# Isotropic elasticity, with stress and strain as the solver holds them.
input K, mu, e[3,3] voigt(engineering)
output s[3,3] voigt, energy
s[i,j] = K * e[k,k] * delta[i,j] + 2 * mu * (e[i,j] - e[k,k] * delta[i,j] / 3)
energy = s[i,j] * e[i,j] / 2
